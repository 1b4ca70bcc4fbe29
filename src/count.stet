// How many measurements a summary of either kind stands for.

pub type Count = Int where it >= 0
