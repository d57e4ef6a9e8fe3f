import /src/document { PostId }

// Where a screen asks to go next.
pub type Destination = post(PostId)
