// What the tests of races share.

// How many milliseconds late a racer starts. Each drawn start also gets a new order of the server's
// tasks, so a race that takes one runs in hundreds of orders, where it would run in about ten.
pub type Lag = Int where 0 <= it <= 3
