// Applies every rule to the domains that parsed.
import ./domains { Domain }
import ./endpoints
import ./names
import ./problems { Problem }
import ./services

pub spec fn are_kept(domains: [Domain]) -> Bool {
  names.domains_differ(domains)
    and services.are_kept(domains)
    and every domain in domains { are_kept_within(domain) }
}

// The problem is a true account of a broken rule, at the line that broke it.
pub spec fn is_error(problem: Problem, domains: [Domain]) -> Bool {
  names.is_domain_error(problem, domains)
    or services.is_error(problem, domains)
    or any domain in domains { is_error_within(problem, domain) }
}

pub fn check(domains: [Domain]) -> List<Problem> {
  claim result.is_empty() == are_kept(domains)
  claim every problem: Problem { result.has(problem) == is_error(problem, domains) }
  claim every problem in result {
    any domain in domains { problem.file == domain.place.file }
  }

  names.check_domains(domains)
    + services.check(domains)
    + domains.flat_map(domain => check_within(domain))
}

spec fn are_kept_within(domain: Domain) -> Bool {
  names.associations_differ(domain)
    and every association in domain.associations { endpoints.are_valid(association.endpoints) }
}

spec fn is_error_within(problem: Problem, domain: Domain) -> Bool {
  names.is_association_error(problem, domain) or any association in domain.associations {
    endpoints.is_error(problem, domain.place.file, association.endpoints)
  }
}

// Applies the rules that need only one file.
fn check_within(domain: Domain) -> List<Problem> {
  claim result.is_empty() == are_kept_within(domain)
  claim every problem: Problem { result.has(problem) == is_error_within(problem, domain) }

  names.check_associations(domain)
    + domain.associations.flat_map(each => endpoints.check(domain.place.file, each.endpoints))
}
