// What publishers say about their shows. Every member may read it.

pub type Title = Text
  where 1 <= it.char_count() <= 200 and not it.is_blank(),
    "must have 1 to 200 characters, and not be blank"

pub type Category = Text where it.char_count() <= 60, "must have at most 60 characters"

// A serial's episodes have to be heard in the order of their numbers.
pub data Show { publisher: Text, title: Title, category: Category, is_serial: Bool }
