// What the screen shows, and what each key does.
import extra/term_ui as ui
import ./site { Site }

pub fn show(site: Site) {
  ui.panel(site.name, height: :fill, () => for marker in site.markers { ui.label(marker.name) })
  if ui.is_pressed(:char('q'), help: "quit") { ui.quit() }
  ui.key_help()
}
