// When two places are the same, whatever their capitals or extra spaces.
import unicode
import ./sentences { tidy }

pub fn place_key(place: Str) -> Text { unicode.fold_simple(tidy(place)) }
