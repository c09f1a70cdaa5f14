// Applies every rule to the domains that parsed.
import ./domains { Domain }
import ./endpoints
import ./problems { Problem }

pub spec fn are_kept(domains: [Domain]) -> Bool {
  every domain in domains {
    every association in domain.associations { endpoints.are_valid(association.endpoints) }
  }
}

pub fn check(domains: [Domain]) -> List<Problem> {
  claim result.is_empty() == are_kept(domains)

  domains.flat_map(domain => check_endpoints(domain))
}

fn check_endpoints(domain: Domain) -> List<Problem> {
  domain.associations.flat_map(each => endpoints.check(domain.place.file, each.endpoints))
}
