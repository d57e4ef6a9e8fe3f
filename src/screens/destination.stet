import /src/document { PostId }
import /src/history { Appearance }
import /src/relatives { Relative }

// Where a screen asks to go next.
pub type Destination = post(PostId) | comparison(PostId, Relative) | timeline(Appearance)
