// Applies every rule to the domains that parsed.
import ./domains { Domain }
import ./endpoints
import ./levels
import ./names
import ./problems { Problem }

pub spec fn are_kept(domains: [Domain]) -> Bool {
  names.domains_differ(domains)
    and levels.increase_strictly(domains)
    and every domain in domains { are_kept_within(domain) }
}

pub fn check(domains: [Domain]) -> List<Problem> {
  claim result.is_empty() == are_kept(domains)

  names.check_domains(domains)
    + levels.check(domains)
    + domains.flat_map(domain => check_within(domain))
}

spec fn are_kept_within(domain: Domain) -> Bool {
  names.associations_differ(domain)
    and every association in domain.associations { endpoints.are_valid(association.endpoints) }
}

// Applies the rules that need only one file.
fn check_within(domain: Domain) -> List<Problem> {
  claim result.is_empty() == are_kept_within(domain)

  names.check_associations(domain)
    + domain.associations.flat_map(each => endpoints.check(domain.place.file, each.endpoints))
}
