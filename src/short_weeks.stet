// The plan's own weeks that are under their minimum, with their leave, peaks and classes.
import ./hub { Hub }
import ./staffing { Class }

// The hours that each week is under its minimum.
pub fn hours_under(hub: Hub, classes: [Class]) -> List<Int> {
  List.filled_by(
    hub.week_count,
    week => staffing.week_rota(hub, classes, week, :minimum).shortfall(),
  )
}
