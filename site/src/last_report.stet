// The report on the last packing, or the last drop of empty banks.
import ./project
import ./words/report { Report }

var latest: Report? = none

// A report is only shown beside the layout that it describes.
pub live shown: Report? = if @latest?.after == project.current { @latest } else { none }

pub fn set(take made: Report) { @latest = made }
