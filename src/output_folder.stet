// Saves the reports in their folder. All the rules on links, drafts and permissions are here, and
// no other module may change a file.
import cli
import file_changes
import file_details
import io
import system
import ./reports { Report, Results }
import ./rules { Rules }

// Returns an input that a report or a draft would replace, even if only by replacing a link to it.
pub fn find_replaced_input(folder: Path, inputs: [cli.File]) -> cli.File? {
  for name in Report.all.flat_map(report => ["{report.file_name}", draft_name(report)]) {
    output = look_up(folder, name) else continue
    for input in inputs {
      if io.stat(input.path()) is some(file) and file.is_same_file(output) { return input }
    }
  }

  none
}

// An earlier run's reports all go before anything is written, so that a run that's cut short can't
// leave a mix of both. The drafts have taken their permissions by then.
pub fn save_reports(path: Path, rules: Rules, results: Results) {
  // A power loss could undo a removal that wasn't synced, and keep a later save.
  claim before io.remove(_, durable) { durable }

  folder = OutputFolder.open(path)
  _lock = folder.opened.lock()
  folder.remove_drafts()  // A run that was killed may have left some.
  {
    drafts = folder.create_drafts()
    for report in Report.all { folder.remove(report.file_name) }
    for (report, draft) in take drafts {
      file_changes.write_from(
        draft,
        0,
        (edit out) => report.write(rules, results, rows => out.add(rows)),
      )
      draft.sync()  // The rename wouldn't sync a draft whose permissions keep this user out.
      draft.close()
      folder.rename(draft_name(report), report.file_name)
    }
  } catch e {
    folder.remove_drafts() catch _ {}  // The first failure is the one to report.
    fail e
  }
}

// The report is written under this name, and then renamed.
fn draft_name(report: Report) -> Text { ".{report.file_name}.draft" }

// The same folder is reached in two ways, since neither does the whole job.
type OutputFolder {
  // Only a path can follow a link. Removals and renames use it too, since their errors would spell
  // a file's name differently through `opened`, as when the path ends in `/.`.
  path: Path,

  // Only an opened folder can create a file with a mode of our choosing, and be locked when its
  // path ends in `/.`.
  opened: io.Folder,
}

fn OutputFolder.open(path: Path) -> OutputFolder {
  io.make_folders(path)
  OutputFolder { path, opened: io.Folder.open_to_edit(path) }
}

fn OutputFolder.remove(self, name: Str) { io.remove("{@path}/{name}") }

fn OutputFolder.rename(self, from: Str, to: Str) { io.rename("{@path}/{from}", "{@path}/{to}") }

fn OutputFolder.remove_drafts(self) {
  for report in Report.all { @remove(draft_name(report)) }
}

// Each draft starts out empty, with its earlier file's permissions, or else private.
fn OutputFolder.create_drafts(self) -> List<(Report, io.File)> {
  // These are all found first, or a broken link could come to lead to a draft.
  earlier = Report.all.map(report => (report, @earlier_file(report)))
  earlier.map(((report, replacing)) => {
    (report, @opened.create_new(draft_name(report), replacing, mode: 0o600))
  })
}

// The name of the file whose permissions the report takes, if there is one. It has to be in this
// very folder, since another may keep out people whom the file itself lets in.
fn OutputFolder.earlier_file(self, report: Report) -> Text? {
  earlier = try look_up(@path, report.file_name)
  if earlier.kind != :file { return none }
  if @opened.stat(report.file_name)?.kind == :file { return report.file_name }
  @opened.list().first_where(entry => entry.stat.is_same_file(earlier))?.name
}

// What this name leads to, even outside the folder. A link that can't be followed leads to nothing.
//
// It's safe to follow any link here, even one that somebody planted, because what it leads to is
// never opened. The answer is only compared with the inputs and with the folder's own files. So a
// link can get a run refused, or pick a file of this folder to take permissions from, and no more.
fn look_up(folder: Path, name: Str) -> system.Stat? {
  path: Path = "{folder}/{name}"
  if file_details.metadata(path, follow: false)?.kind != :link { return io.stat(path) }
  io.stat(path.any_links()) catch io.Error { reason: :denied | :invalid, .. } { none }
}
