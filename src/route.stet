// A route is a list of steps.
import ./streets { LaneId, SpotId }

pub type Step =
  | enter(lane: LaneId)                 // The vehicle drives into a lane.
  | matched(point: Size, spot: SpotId)  // It was here for the point with this index.
  | break_off                           // No plausible drive leads on to the next step.
