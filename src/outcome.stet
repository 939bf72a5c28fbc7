// How an exhaustive search ends. It only says `impossible` once it has ruled everything out.
pub type Outcome<T> = found(T) | impossible | gave_up
