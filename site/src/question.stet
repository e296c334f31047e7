// The question that comes before a touched lake is replaced.
import widgets/dialog

pub var is_open = false

// Waits for the answer, which is true if the viewer wants a new lake.
pub fn ask() -> Bool {
  @is_open = true
  is_sure = await dialog.confirm(
    "Pour a new lake?",
    detail: "This one, and all that you've done to it, will be gone for good.",
    accept: "Pour a new lake",
    decline: "Keep this one",
    is_destructive: true,
  )

  @is_open = false
  is_sure
}
