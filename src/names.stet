// The rules on names. The other rules speak of "one association" and refer to a domain by its name,
// so a name mustn't stand for two.
import ./domains { Domain }
import ./problems { Problem }
import ./repeats

pub spec fn domains_differ(domains: [Domain]) -> Bool {
  every later in 0..domains.size {
    every earlier in 0..later { domains[earlier].name != domains[later].name }
  }
}

pub fn check_domains(domains: [Domain]) -> List<Problem> {
  claim result.is_empty() == domains_differ(domains)

  repeats.find(domains.map(domain => domain.name)).map(repeat => {
    first = domains[repeat.first]
    again = domains[repeat.again].place
    Problem { file: again.file, line: again.line, cause: :repeated_domain(first.name, first.place) }
  })
}

pub spec fn associations_differ(domain: Domain) -> Bool {
  every later in 0..domain.associations.size {
    every earlier in 0..later {
      domain.associations[earlier].name != domain.associations[later].name
    }
  }
}

pub fn check_associations(domain: Domain) -> List<Problem> {
  claim result.is_empty() == associations_differ(domain)

  repeats.find(domain.associations.map(association => association.name)).map(repeat => {
    first = domain.associations[repeat.first]
    Problem {
      file: domain.place.file,
      line: domain.associations[repeat.again].line,
      cause: :repeated_association(first.name, first.line),
    }
  })
}
