// The rules on endpoint IDs.
import ./domains { Endpoint }
import ./problems { Problem }
import ./repeats

// The ID at this position is from 1 to 8191, and no endpoint above it has the same one.
spec fn is_valid_at(endpoints: [Endpoint], at: Int) -> Bool {
  0 <= at < endpoints.size
    and 1 <= endpoints[at].id <= 8191
    and every earlier in 0..at { endpoints[earlier].id != endpoints[at].id }
}

pub spec fn are_valid(endpoints: [Endpoint]) -> Bool {
  every at in 0..endpoints.size { is_valid_at(endpoints, at) }
}

// Checks the endpoints of one association.
pub fn check(file: Str, endpoints: [Endpoint]) -> List<Problem> {
  claim result.is_empty() == are_valid(endpoints)

  // Every endpoint that's at fault is reported on its own line, and nothing else is.
  claim every at in 0..endpoints.size {
    is_valid_at(endpoints, at) or result.any(problem => problem.line == endpoints[at].line)
  }

  claim every problem in result {
    problem.file == file and any at in 0..endpoints.size {
      problem.line == endpoints[at].line and not is_valid_at(endpoints, at)
    }
  }

  out_of_range = endpoints.filter(endpoint => endpoint.id is not 1..=8191).map(endpoint => {
    Problem { file, line: endpoint.line, cause: :id_out_of_range(endpoint.id) }
  })

  repeated = repeats.find(endpoints.map(endpoint => endpoint.id)).map(repeat => {
    Endpoint { line, id } = endpoints[repeat.again]
    Problem { file, line, cause: :repeated_id(id, endpoints[repeat.first].line) }
  })

  out_of_range + repeated
}
