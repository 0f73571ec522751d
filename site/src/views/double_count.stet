// Asks before a missed trip or a fix that a correction may already allow for.
import widgets/dialog
import ../rules/entries { Entry }
import ../rules/wording { event_text }

pub fn agrees_despite(corrections: [Entry]) -> Bool {
  if corrections.is_empty() { return true }

  lines = corrections
    .map(entry => "Correction {entry.stamp.when_text()}: {event_text(entry.event)}")
    .join("\n")
  advice =
    "If you signed for the same people, saving counts them twice. Corrections stay as they are."
  await dialog.confirm(
    "These people may be counted twice",
    "{lines}\n\n{advice}",
    accept: "Save anyway",
    decline: "Don’t save",
  )
}
