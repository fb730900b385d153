// A cutover sheet: the steps that a technician plans, and what has become of them.
import server/store
import ./steps { Step }

pub const max_steps = 20_000

pub type Title = Text
  where not it.is_blank() and it.char_count() <= 200, "must be 1 to 200 characters"

// Who did something, and when.
pub data Stamp { member_id: Text, name: Text, at: Moment }

pub type Sheet {
  pub readonly title: Title,
  pub readonly uploaded: Stamp,
  pub readonly remaining: List<Step>,
}

pub Sheet is store.Row, Equal

pub fn Sheet.new(title: Title, uploaded: Stamp, steps: [Step]) -> Sheet {
  Sheet { title, uploaded, remaining: copy steps }
}
