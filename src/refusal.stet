// Why an order to a rider or a wing can't be carried out, and how the player is told.
import ./paddock { Obstacle }

pub type Refusal =
  | beat_at_edge
  | beat_too_long
  | wing_too_long
  | wing_past_fence
  | wing_past_middle
  | wing_across(Obstacle)
  | cattle_in_the_way

pub table explain(refusal: Refusal) -> Str {
  :beat_at_edge        => "The beat is at the edge of the paddock."
  :beat_too_long       => "A beat can't be any longer."
  :wing_too_long       => "The wing won't reach any further."
  :wing_past_fence     => "The wing stays on this side of the fence."
  :wing_past_middle    => "The wing can't pass the middle of the gate."
  :wing_across(:water) => "The wing can't cross the lagoon."
  :wing_across(:brush) => "The wing can't cross the thicket."
  :cattle_in_the_way   => "There are cattle in the way."
}

// No notice is blank.
claim every refusal: Refusal { not explain(refusal).is_empty() }
