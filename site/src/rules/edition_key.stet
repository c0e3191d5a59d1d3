// What a yard's score, walk and plan are saved under, as `Edition.key` gives it. It's a type of its
// own so that a `Choice.id` can't be passed instead, which would put an old score on a new yard.
//
// It's apart from choice.stet because scores.stet and recent.stet must not panic, which has to be
// proved of all that they import.
pub type EditionKey = distinct Text
