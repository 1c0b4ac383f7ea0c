// The rows that the server saves. A form shows the message that follows each `where`.

pub type UserName = Text
  where not it.is_blank() and it.char_count() <= 100, "Enter a name of up to 100 characters."

// ## Questions

pub type Title = Text
  where not it.is_blank() and it.char_count() <= 140, "Ask your question in up to 140 characters."

pub type Glider = Text
  where not it.is_blank() and it.char_count() <= 60, "Name the glider in up to 60 characters."

pub type Description = Text
  where not it.is_blank() and it.char_count() <= 5_000,
    "Describe the damage in up to 5,000 characters."

// What the asker wrote.
pub data Problem { title: Title, glider: Glider, description: Description }

pub data Question { asker_id: Text, asked_at: Moment, problem: Problem }
