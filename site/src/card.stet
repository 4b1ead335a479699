// A made valley's card in My valleys.
import json { Json }
import ./course { CourseId }

// Two tabs may give out one number at the same moment, so `first` is the id of the valley that
// first had this place. For a valley that an earlier version saved, the number is its line's.
pub data Place { number: Int, first: CourseId }
Place is Json

pub data Card { name: Text, place: Place }
pub Card is Json { is_saved = true }
