// Validates a folder's files. It keeps nothing from one call to the next, so what a file said
// earlier can't affect a report.
import ./domains { Domain }
import ./folder { File }
import ./parser
import ./problems { Problem }
import ./rules

// `domains` come from the files that parsed. `problems` are in order of file and line.
pub data Report { domains: List<Domain>, problems: List<Problem> }

pub fn validate(files: [File]) -> Report {
  var domains = List<Domain>(), problems = List<Problem>()
  for file in files {
    match file.contents {
      :unreadable(reason) =>
        problems.push(Problem { file: file.name, line: none, cause: :unreadable(reason) })
      :bytes(contents) => match parser.parse(file.name, contents) {
        :valid(domain) => domains.push(domain)
        :invalid(bad_lines) => for bad in bad_lines {
          problems.push(Problem { file: file.name, line: bad.line, cause: :syntax(bad.error) })
        }
      }
    }
  }

  problems.append(rules.check(domains))
  problems.sort_by(problem => (problem.file[..], problem.line else 0))
  Report { domains, problems }
}

pub fn Report.is_clean(self) -> Bool { @problems.is_empty() }

// A line for each error, and always a closing line, which shows where one report ends.
pub fn Report.text(self) -> Text {
  var text = ""
  for problem in @problems { text.add("{problem.text()}\n") }
  closing_line = if @is_clean() { @summary() } else { @error_count() }
  "{text}{closing_line}\n"
}

fn Report.error_count(self) -> Text { "not clean: {@problems.size.with_noun("error", "errors")}" }

fn Report.summary(self) -> Text {
  associations = @domains.flat_map(domain => domain.associations)
  counts = [
    @domains.size.with_noun("domain", "domains"),
    associations.size.with_noun("association", "associations"),
    Set.of(associations.map(each => each.service)).size.with_noun("service", "services"),
    associations.flat_map(each => each.endpoints).size.with_noun("endpoint", "endpoints"),
  ]

  "clean: {counts.join(", ")}"
}
