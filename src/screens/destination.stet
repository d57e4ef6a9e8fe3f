import /src/document { PostId }
import /src/history { Appearance, Telling }
import /src/relatives { Relative }

// Where a screen asks to go next.
pub type Destination =
  | post(PostId)
  | comparison(PostId, Relative)
  | timeline(Appearance)
  | story(Telling)
