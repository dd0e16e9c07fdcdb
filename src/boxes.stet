// The boxes in which the editor types, and what each holds until it's closed.
import ./sentence { Name }
import ./world { Source }

pub type OpenBox =
  | new_claim(NewClaimBox)
  | rewording(RewordingBox)
  | rename(RenameBox)
  | find(query: Text)

// `filled_story` is the title that the box opened with, if there was one to offer.
pub data NewClaimBox { filled_story: Text?, story: Text, wording: Text = "" }

// `original` is the claim at this place, as it was when the box opened.
pub data RewordingBox { place: Size, original: Source, wording: Text }

// The event is known by its `name`, since a change to the file may renumber it while the box is
// open. `original` is what the box opened with.
pub data RenameBox { name: Name, original: Text, typed: Text }
