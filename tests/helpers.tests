// Helpers that the tests in this folder share.

import elastic { Request }

pub fn terms(minimum: Int, preferred: Int, step: Int, value: Int = 1) -> Request {
  Request { minimum, preferred, step, value }
}
