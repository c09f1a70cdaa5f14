// The rules on endpoint IDs.
import ./domains { Endpoint }
import ./problems { Problem }
import ./repeats

// The ID at this position is from 1 to 8191, and no endpoint above it has the same one.
spec fn is_valid_at(endpoints: [Endpoint], at: Int) -> Bool {
  0 <= at < endpoints.size
    and 1 <= endpoints[at].id <= 8191
    and every earlier in 0..at { endpoints[earlier].id != endpoints[at].id }
}

pub spec fn are_valid(endpoints: [Endpoint]) -> Bool {
  every at in 0..endpoints.size { is_valid_at(endpoints, at) }
}

// The problem is at one of these endpoints, and what it says about that one is true.
pub spec fn is_error(problem: Problem, file: Str, endpoints: [Endpoint]) -> Bool {
  any at, endpoint in endpoints {
    problem.is_at(file, endpoint.line) and match problem.cause {
      :id_out_of_range(id) => id == endpoint.id and (id < 1 or id > 8191)
      :repeated_id(id, first_line) => id == endpoint.id
        and endpoints[..at].first_where(above => above.id == id) is some(first)
        and first.line == first_line
      else => false
    }
  }
}

// Checks the endpoints of one association.
pub fn check(file: Str, endpoints: [Endpoint]) -> List<Problem> {
  claim result.is_empty() == are_valid(endpoints)
  claim every problem: Problem { result.has(problem) == is_error(problem, file, endpoints) }

  out_of_range = endpoints.filter(endpoint => endpoint.id is not 1..=8191).map(endpoint => {
    Problem { file, line: endpoint.line, cause: :id_out_of_range(endpoint.id) }
  })

  repeated = repeats.find(endpoints.map(endpoint => endpoint.id)).map(repeat => {
    Endpoint { line, id, .. } = endpoints[repeat.again]
    Problem { file, line, cause: :repeated_id(id, endpoints[repeat.first].line) }
  })

  out_of_range + repeated
}
