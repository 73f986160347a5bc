// An order's words, which have no bearing on how it's judged.
import json { Json }

pub const max_title = 60
pub const max_prose = 400

pub type Title = Text where 1 <= it.char_count() <= max_title
pub type Prose = Text where it.char_count() <= max_prose

pub data Wording is Json { title: Title, story: Prose = "", hint: Prose = "" }
