// Solves one equation for each cell of liquid: its value times its `weight`, less the sum of its
// neighbors' values, should be its `known`. Values outside the liquid are zero.
//
// The method is conjugate gradients with a modified incomplete Cholesky preconditioner, as in
// Bridson's "Fluid Simulation for Computer Graphics". Plain relaxation is shorter, but it lags in a
// deep glass, and the lag keeps the water sloshing for ever.
import ./grid { Cell, cell_count, columns, sum_around }

const tolerance = 2.0
const max_rounds = 60

// Only `weight` and `known` mean anything between calls. The rest are kept to save allocating them.
pub type Solver {
  weight: List<F64> = grid.zeros(),
  known: List<F64> = grid.zeros(),
  factor: List<F64> = grid.zeros(),
  error: List<F64> = grid.zeros(),
  direction: List<F64> = grid.zeros(),
  scratch: List<F64> = grid.zeros(),
}

pub fn Solver.new() -> Solver { Solver {} }

pub fn Solver.clear(edit self) {
  @weight.fill(0.0)
  @factor.fill(0.0)
  @direction.fill(0.0)
  @scratch.fill(0.0)
}

pub fn Solver.add_equation(edit self, cell: Cell, weight: F64, known: F64) {
  (@weight[cell], @known[cell]) = (weight, known)
}

// Improves `values` until they fit. `cells` has those with an equation, from the last to the first.
pub fn Solver.solve(edit self, cells: [Cell], edit values: [F64]) {
  @factorize(cells)
  for cell in cells {
    @error[cell] = @known[cell] - values[cell] * @weight[cell] + sum_around(values, cell)
  }

  var last_size = 1.0
  for _ in 0..max_rounds {
    if cells.all(cell => @error[cell].abs() < tolerance) { return }
    size = @precondition(cells)
    kept = size / replace(edit last_size, size)
    for cell in cells { @direction[cell] = @scratch[cell] + @direction[cell] * kept }

    stride = size / @multiply_direction(cells)
    for cell in cells {
      values[cell] += @direction[cell] * stride
      @error[cell] -= @scratch[cell] * stride
    }
  }
}

fn Solver.factorize(edit self, cells: [Cell]) {
  for cell in cells {
    (right, below) = (cell + 1, cell + columns)
    rest = @weight[cell] - @claimed_by(right, right - columns) - @claimed_by(below, below - 1)
    @factor[cell] = 1.0 / (if rest < @weight[cell] / 4.0 { @weight[cell] } else { rest }).sqrt()
  }
}

fn Solver.claimed_by(self, neighbor: Cell, diagonal: Cell) -> F64 {
  @factor[neighbor] * @factor[neighbor] * (if @weight[diagonal] > 0.0 { 1.97 } else { 1.0 })
}

// Leaves a rough cure for the error in `scratch`, and returns the dot product of the two.
fn Solver.precondition(edit self, cells: [Cell]) -> F64 {
  for cell in cells {
    (right, below) = (cell + 1, cell + columns)
    passed_on = @factor[right] * @scratch[right] + @factor[below] * @scratch[below]
    @scratch[cell] = (@error[cell] + passed_on) * @factor[cell]
  }

  var product = 0.0
  for cell in reverse cells {
    passed_back = @factor[cell] * (@scratch[cell - 1] + @scratch[cell - columns])
    @scratch[cell] = (@scratch[cell] + passed_back) * @factor[cell]
    product += @scratch[cell] * @error[cell]
  }

  product
}

// Leaves the effect of a stride along `direction` in `scratch`, and returns their dot product.
fn Solver.multiply_direction(edit self, cells: [Cell]) -> F64 {
  var product = 0.0
  for cell in cells {
    @scratch[cell] = @direction[cell] * @weight[cell] - sum_around(@direction, cell)
    product += @scratch[cell] * @direction[cell]
  }

  product
}

test "two cells side by side are solved together" {
  var solver = Solver(), values = grid.zeros()
  solver.add_equation(500, 3.0, 100.0)
  solver.add_equation(501, 2.0, 300.0)
  solver.solve([501, 500], edit values)
  expect values[500].is_near(100.0, 0.01) and values[501].is_near(200.0, 0.01)
}
