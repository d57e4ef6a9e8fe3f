import /src/document { PostId }
import /src/history { Appearance, Telling }
import /src/relatives { Relative }

// Where a screen asks to go next. A passage or a retelling is followed back.
pub type Destination =
  | post(PostId)
  | comparison(PostId, Relative)
  | passage(Appearance)
  | retelling(Telling)
