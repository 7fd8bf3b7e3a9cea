// Who put something in a pour's record, when, and what they said about it.
import json { Json }

pub type Note = Text where it.size <= 500

pub data Signature { by: Text, at: Moment, note: Note? = none }
pub Signature is Json
