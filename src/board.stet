// The reports, and the details that were found in each.
import server/store
import ./details { Detail }

pub data Report { reporter: Text, branch: Text, at: Moment, details: List<Detail> }

pub data ReportIndexes { reporter: store.Index<Text> }

pub ReportIndexes is store.Indexes<Text, Report> {
  fn add_keys(edit self, _id: Text, report: Report) { @reporter.add(report.reporter) }
}

pub type Board {
  pub readonly reports: store.Table<Text, Report, store.InMemory, ReportIndexes> = store.Table(),
}

pub Board is store.Tables

pub fn Board.new() -> Board { Board {} }

pub fn Board.report(self, id: Str) -> Report {
  @reports.get(id) else panic("reports are never removed")
}

pub fn Board.file(edit self, id: Str, take report: Report) { @reports.insert(id, report) }
