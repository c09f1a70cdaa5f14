// The rules on names. The other rules speak of "one association" and refer to a domain by its name,
// so a name mustn't stand for two.
import ./domains { Domain }
import ./problems { Problem }
import ./repeats

pub spec fn domains_differ(domains: [Domain]) -> Bool {
  every later in 0..domains.size {
    every earlier in 0..later { domains[earlier].name != domains[later].name }
  }
}

// The problem is at a domain whose name an earlier one has, and points to the first of those.
pub spec fn is_domain_error(problem: Problem, domains: [Domain]) -> Bool {
  any at, domain in domains {
    problem.is_at(domain.place.file, domain.place.line)
      and domains[..at].first_where(earlier => earlier.name == domain.name) is some(first)
      and problem.cause == :repeated_domain(domain.name, first.place)
  }
}

pub fn check_domains(domains: [Domain]) -> List<Problem> {
  claim result.is_empty() == domains_differ(domains)
  claim every problem: Problem { result.has(problem) == is_domain_error(problem, domains) }

  repeats.find(domains.map(domain => domain.name)).map(repeat => {
    first = domains[repeat.first]
    again = domains[repeat.again].place
    Problem { file: again.file, line: again.line, cause: :repeated_domain(first.name, first.place) }
  })
}

pub spec fn associations_differ(domain: Domain) -> Bool {
  every later in 0..domain.associations.size {
    every earlier in 0..later {
      domain.associations[earlier].name != domain.associations[later].name
    }
  }
}

// The problem is at an association whose name one above it has, and points to the first of those.
pub spec fn is_association_error(problem: Problem, domain: Domain) -> Bool {
  any at, association in domain.associations {
    problem.is_at(domain.place.file, association.line)
      and domain.associations[..at].first_where(above => above.name == association.name)
        is some(first)
      and problem.cause == :repeated_association(association.name, first.line)
  }
}

pub fn check_associations(domain: Domain) -> List<Problem> {
  claim result.is_empty() == associations_differ(domain)
  claim every problem: Problem { result.has(problem) == is_association_error(problem, domain) }

  repeats.find(domain.associations.map(association => association.name)).map(repeat => {
    first = domain.associations[repeat.first]
    Problem {
      file: domain.place.file,
      line: domain.associations[repeat.again].line,
      cause: :repeated_association(first.name, first.line),
    }
  })
}
