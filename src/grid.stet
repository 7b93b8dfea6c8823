// The built structure: what each cell holds once all the blocks have been laid and carved.
part flood, sealed_air, proofs/indexes

import ./design { Color, Design }
import ./maze { Strides, find_sealed, is_pocket }
import ./sealed { has_no_way_out, is_sealed, is_stone, is_vault, is_way_in, share_a_wall }
import ./space { Cell, Direction, Face, Region }

pub type Material = air | stone(Color) | water(Color)

// `bounds` leaves one cell of air around the structure, so every exposed face's cell is inside it.
pub type Grid { pub readonly bounds: Region, materials: List<Material> }

pub table GridError | message: Str {
  no_blocks         | "the scene has no blocks"
  too_many_cells    | "the structure spans more than 250,000,000 cells"
  too_many_faces    | "the structure has more than 4,000,000 exposed faces"
}

const max_cells = 250_000_000  // These take a gigabyte.
const max_faces = 4_000_000    // The light on this many adds up to less than an Int can hold.

pub fn Grid.new(design: Design) -> Grid {
  // A chamber that stone seals is dry, wherever the water level is.
  claim if succeeds { result.has_dry_vaults() }

  // Below its level, water fills each cell of the structure that there's a way to from outside.
  claim if succeeds and design.water is some(water) {
    every way: [Cell] {
      if is_way_in(result, way)
          and way.last() is some(cell)
          and result.surrounds(cell)
          and cell.z < water.level {
        result.held_at(cell) == :water(water.color)
      }
    }
  }

  site = site_of(design) else fail GridError.no_blocks
  bounds = site.grown(1)
  cells = cell_count(bounds) else fail GridError.too_many_cells
  var grid = Grid { bounds, materials: List.filled(cells, Material.air) }
  for block in design.blocks {
    invariant every laid in grid.materials { laid is not :water(_) }

    material: Material = if block.stone is some(color) { :stone(color) } else { :air }
    block.region.overlap(site)
      .each_cell(cell => { grid.materials[index_in(bounds, cell)] = material })
  }

  proof vaults_start_dry(grid)
  if design.water is some(water) {
    grid.flood(Region { ..site, high: Cell { ..site.high, z: water.level } }, water.color)
  }

  grid
}

pub fn Grid.material_at(self, cell: Cell) -> Material {
  if @bounds.has(cell) { @materials[index_in(@bounds, cell)] } else { :air }
}

pub fn Grid.is_open(self, cell: Cell) -> Bool {
  claim result == @has_air_at(cell)

  @material_at(cell) is :air
}

// What `is_open` means, in a form that claims can ask of any cell.
pub spec fn Grid.has_air_at(self, cell: Cell) -> Bool {
  opaque
  not @bounds.has(cell) or @materials.get(index_of(@bounds, cell)) is some(:air)
}

// What is stored for a cell, if anything.
pub spec fn Grid.held_at(self, cell: Cell) -> Material? {
  if @bounds.has(cell) { @materials.get(index_of(@bounds, cell)) } else { none }
}

spec fn index_of(bounds: Region, cell: Cell) -> Int {
  opaque
  Region { low, high } = bounds
  row = (cell.z - low.z) * (high.y - low.y) + cell.y - low.y
  row * (high.x - low.x) + cell.x - low.x
}

// The cell is in the structure's box, and not in the air around it.
pub spec fn Grid.surrounds(self, cell: Cell) -> Bool {
  Region { low, high } = @bounds
  low.x < cell.x < high.x - 1 and low.y < cell.y < high.y - 1 and low.z < cell.z < high.z - 1
}

pub fn Grid.is_exposed(self, face: Face) -> Bool {
  @is_open(face.cell) and not @is_open(face.cell_behind())
}

pub fn Grid.color_of(self, face: Face) -> Color {
  match @material_at(face.cell_behind()) {
    :stone(color) | :water(color) => color
    :air => panic("only an exposed face has a color")
  }
}

// A wall with air in front of it, and stone or water behind.
pub spec fn Grid.shows(self, face: Face) -> Bool {
  @bounds.has(face.cell) and @has_air_at(face.cell) and not @has_air_at(face.cell_behind())
}

pub fn Grid.exposed_faces(self) -> List<Face> {
  // No face is missed, made up or listed twice.
  claim if succeeds {
    every face: Face { result.count_of(face) == Int(@shows(face)) }
  }

  Region { low, high } = @bounds
  var faces = List<Face>()
  for z in low.z..high.z {
    invariant @lists_up_to(faces, low.x, low.y, z)

    for y in low.y..high.y {
      invariant @lists_up_to(faces, low.x, y, z)

      for x in low.x..high.x {
        invariant @lists_up_to(faces, x, y, z)

        @add_walls(Cell(x, y, z), edit faces)
        if faces.size > max_faces { fail GridError.too_many_faces }
      }
    }
  }

  faces
}

spec fn Grid.lists_up_to(self, faces: [Face], x: Int, y: Int, z: Int) -> Bool {
  every face: Face {
    faces.count_of(face) == Int(
      @shows(face)
        and (face.cell.z < z
          or (face.cell.z == z and (face.cell.y < y or (face.cell.y == y and face.cell.x < x))))
    )
  }
}

fn Grid.add_walls(self, cell: Cell, edit faces: List<Face>) {
  proved require @bounds.has(cell)

  claim every face: Face {
    faces.count_of(face) == (old faces).count_of(face) + Int(face.cell == cell and @shows(face))
  }

  if not @is_open(cell) { return }
  for at, facing in Direction.all {
    invariant every face: Face {
      faces.count_of(face)
        == (old faces).count_of(face)
          + Int(face.cell == cell and Int(face.facing) < at and @shows(face))
    }

    if @is_exposed(Face { cell, facing }) { faces.push(Face { cell, facing }) }
  }
}

// The region that holds all the stone, raised to the water level if that is higher.
fn site_of(design: Design) -> Region? {
  var site = (try design.blocks.first_where(block => block.stone is not none)).region
  for block in design.blocks {
    if block.stone is not none { site = site.joined(block.region) }
  }

  if design.water is some(water) { site.high.z = max(site.high.z, water.level) }
  site
}

// Returns none if there are more than max_cells.
fn cell_count(region: Region) -> Size? {
  extent = region.extent()
  count = try (try extent.x.checked_mul(extent.y)).checked_mul(extent.z)
  if count <= max_cells { count } else { none }
}

fn index_in(bounds: Region, cell: Cell) -> Int {
  claim result == index_of(bounds, cell)

  extent = bounds.extent()
  ((cell.z - bounds.low.z) * extent.y + cell.y - bounds.low.y) * extent.x + cell.x - bounds.low.x
}

fn strides_of(bounds: Region) -> Strides {
  extent = bounds.extent()
  Strides { row: extent.x, layer: extent.x * extent.y }
}
