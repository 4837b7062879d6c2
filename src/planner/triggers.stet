// Which events lead a node to plan again, and to how much planning. Nothing else does.
//
// After any of these, the next review plans each piece that needs a plan, and all the spares.
// - `may_open_routes`: it also looks for sooner routes for the ordinary pieces that are booked or
//   stranded. Otherwise there can't be any, so it saves the search.
// - `may_reshare`: it also tries resharing, if a scan is then not on time.
pub table Trigger       | may_open_routes: Bool | may_reshare: Bool {
  // A copy was made or stored here, and hasn't taken over a booking.
  copy_added            | false                 | true
  // A copy has taken over a booking, and may go through a node where only the first one has been.
  way_back_allowed      | true                  | false
  // A spare has become ordinary, so the other spares' room is open to it.
  spare_promoted        | true                  | true
  // The first copy is confirmed, so the one that took its place is to be sent as a spare.
  first_copy_confirmed  | false                 | true
  // A booked copy was dropped, replaced or made a spare, or has a leg that's canceled.
  booking_given_up      | true                  | true
  cancellation_heard    | false                 | true
  // A handover is due to have arrived, or to have been confirmed.
  handover_due          | false                 | true
  // These three are what a reduction can do. It costs a copy its booking, or a wait its fallback.
  ordinary_squeezed_out | true                  | true
  spare_squeezed_out    | false                 | false
  fallback_too_small    | false                 | false
  // A spare piece has left, so another of its scan may have room on its later legs.
  spare_piece_left      | false                 | false
}
