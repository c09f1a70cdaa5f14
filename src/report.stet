// Validates a folder's files. It keeps nothing from one call to the next, so what a file said
// earlier can't affect a report.
import ./domains { Domain, are_in_order }
import ./folder { File }
import ./grammar
import ./parser
import ./problems { Problem }
import ./rules
import ./selection { Pick, Selection }

// `domains` come from the files that parsed. `problems` are in order of file and line.
pub data Report { domains: List<Domain>, problems: List<Problem> }

// The domain in a file that could be read and parsed.
spec fn domain_in(file: File) -> Domain? {
  :bytes(contents) = file.contents else return none
  :valid(domain) = parser.parse(file.name, contents) else return none
  domain
}

spec fn parses(file: File) -> Bool {
  file.contents is :bytes(contents) and grammar.mistakes_in(contents).is_empty()
}

// The file parses, and this domain is all that it says.
pub spec fn is_written_in(domain: Domain, file: File) -> Bool {
  parses(file)
    and domain.place.file == file.name
    and file.contents is :bytes(contents)
    and grammar.describe(grammar.lines_in(contents), domain)
}

// The problem says why this file wasn't read, or is one of its parse errors.
pub spec fn is_file_error(problem: Problem, file: File) -> Bool {
  match file.contents {
    :unreadable(reason) => problem
      == Problem { file: file.name, line: none, cause: :unreadable(reason) }
    :misnamed => problem == Problem { file: file.name, line: none, cause: :misnamed }
    :bytes(contents) => any mistake in grammar.mistakes_in(contents) {
      problem.is_at(file.name, mistake.line) and problem.cause == :syntax(mistake.error)
    }
  }
}

spec fn is_error(problem: Problem, files: [File], domains: [Domain]) -> Bool {
  files.any(file => is_file_error(problem, file)) or rules.is_error(problem, domains)
}

spec fn may_precede(one: Problem, next: Problem) -> Bool {
  one.file < next.file or (one.file == next.file and (one.line else 0) <= (next.line else 0))
}

pub fn validate(files: [File]) -> Report {
  // Only the files that parse, as they are now, take part in the other checks.
  claim result.domains == files.filter_map(file => domain_in(file))

  // Each of those gives a domain that has just what it says, and there is no other domain.
  claim every domain in result.domains { files.any(file => is_written_in(domain, file)) }
  claim every file in files {
    if parses(file) {
      result.domains.any(domain => is_written_in(domain, file))
    } else {
      not result.is_clean()
    }
  }

  // So a file and a line stand for one part of one domain, which blame.stet relies on.
  claim if folder.are_in_order(files) { are_in_order(result.domains) }

  // The report is clean exactly when every file was read and parsed, and no rule is broken.
  claim result.is_clean()
    == (files.all(file => domain_in(file) is not none) and rules.are_kept(result.domains))

  // It has every error of these files, and no other, in order of file and line.
  claim every problem: Problem {
    result.problems.has(problem) == is_error(problem, files, result.domains)
  }

  claim every later in 0..result.problems.size {
    every earlier in 0..later {
      may_precede(result.problems[earlier], result.problems[later])
    }
  }

  // A file that doesn't parse gets all of its parse errors, and no other error.
  claim every file in files {
    if folder.are_in_order(files) and not parses(file) {
      every problem: Problem {
        (result.problems.has(problem) and problem.file == file.name) == is_file_error(problem, file)
      }
    }
  }

  var domains = List<Domain>(), problems = List<Problem>()
  for at, file in files {
    invariant problems.is_empty() == files[..at].all(done => domain_in(done) is not none)
    invariant every problem: Problem {
      problems.has(problem) == files[..at].any(done => is_file_error(problem, done))
    }

    invariant every domain in domains { files[..at].any(done => is_written_in(domain, done)) }

    match load(file) {
      :domain(domain) => domains.push(domain)
      :rejected(reasons) => problems.extend(reasons)
    }
  }

  problems.append(rules.check(domains))
  problems.sort_by(problem => (problem.file[..], problem.line else 0))
  Report { domains, problems }
}

type Loaded = domain(Domain) | rejected(List<Problem>)

fn load(file: File) -> Loaded {
  claim match result {
    :domain(domain) => domain_in(file) == domain and is_written_in(domain, file)
    :rejected(reasons) => not parses(file) and domain_in(file) is none and not reasons.is_empty()
  }

  claim if result is :domain(domain) { domain.has_ascending_lines() }

  claim every problem: Problem {
    is_file_error(problem, file) == (result is :rejected(reasons) and reasons.has(problem))
  }

  match file.contents {
    :unreadable(reason) =>
      :rejected([Problem { file: file.name, line: none, cause: :unreadable(reason) }])
    :misnamed => :rejected([Problem { file: file.name, line: none, cause: :misnamed }])
    :bytes(contents) => match parser.parse(file.name, contents) {
      :valid(domain) => :domain(domain)
      :invalid(bad_lines) => :rejected(bad_lines.map(bad => {
        Problem { file: file.name, line: bad.line, cause: :syntax(bad.error) }
      }))
    }
  }
}

pub fn Report.is_clean(self) -> Bool { @problems.is_empty() }

// An error with no line says that something wasn't checked at all, which nobody may miss.
spec fn is_shown(problem: Problem, only: [Pick]) -> Bool {
  problem.line is none or selection.is_picked(problem.file, only)
}

// A line for each error that's shown, and always a closing line, which shows where one report ends.
// The verdict is on the whole folder, even if none of its errors is shown.
pub fn Report.text(self, only: [Pick] = []) -> Text {
  spec shown = @problems.filter(problem => is_shown(problem, only))
  claim result
    == shown.flat_map(problem => problem.text().bytes + ['\n'])
      + (if @problems.is_empty() { @summary() } else { error_count(shown.size) }).bytes
      + ['\n']

  // Without --only, every error is printed and counted.
  claim if only.is_empty() {
    result
      == @problems.flat_map(problem => problem.text().bytes + ['\n'])
        + (if @problems.is_empty() { @summary() } else { error_count(@problems.size) }).bytes
        + ['\n']
  }

  // Nobody misses an error in their own files, or that something wasn't checked.
  claim every problem in @problems {
    if problem.line is none or selection.is_picked(problem.file, only) {
      result.contains("{problem.text()}\n")
    }
  }

  picked = Selection(only)
  var text = "", count = 0
  for at, problem in @problems {
    // Without this, only the prover's longer search finds the proof.
    invariant text == @problems[..at]
      .filter(done => is_shown(done, only))
      .flat_map(done => done.text().bytes + ['\n'])
    invariant count == @problems[..at].filter(done => is_shown(done, only)).size

    if problem.line is not none and not picked.picks(problem.file) { continue }
    text.add("{problem.text()}\n")
    count += 1
  }

  closing_line = if @is_clean() { @summary() } else { error_count(count) }
  "{text}{closing_line}\n"
}

fn error_count(count: Int) -> Text {
  claim result.starts_with("not clean: ")

  "not clean: {count.with_noun("error", "errors")}"
}

fn Report.summary(self) -> Text {
  claim result.starts_with("clean: ")

  // This copies no endpoints, of which there may be millions.
  var services = Set<Str>(), associations = 0, endpoints = 0
  for domain in @domains {
    for association in domain.associations {
      services.add(association.service)
      associations += 1
      endpoints =
        endpoints.checked_add(association.endpoints.size) else panic("they're all in memory")
    }
  }

  counts = [
    @domains.size.with_noun("domain", "domains"),
    associations.with_noun("association", "associations"),
    services.size.with_noun("service", "services"),
    endpoints.with_noun("endpoint", "endpoints"),
  ]

  "clean: {counts.join(", ")}"
}
