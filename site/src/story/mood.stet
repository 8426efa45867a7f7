// The faces that people pull.
pub type Mood = calm | happy | queasy | nervous | cross | shouting | shocked | glum
