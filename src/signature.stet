// Who put something in a pour's record, when, and what they said about it.
import json { Json }

pub type Note = Text
  where 1 <= it.size <= 500 and not it.is_blank(), "must have 1 to 500 bytes, and not be blank"

pub data Signature { by: Text, at: Moment, note: Note? = none }
pub Signature is Json
