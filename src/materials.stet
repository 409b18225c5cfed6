// What blocks are made of, and how far each material reaches in each wind.

pub type Wind = calm | breeze | gale

// The most blocks that any chain of support can have.
pub const longest_reach = 16

pub type Reach = Int where 1 <= it <= longest_reach

// A material's position in this table is part of the protocol, so add new ones at the end.
pub table Material | supply: u16 | bears_load: Bool | in_calm: Reach | in_breeze: Reach
    | in_gale: Reach {
  plank  | 2000 | true  | 10 | 9  | 7
  rope   | 600  | true  | 16 | 11 | 6
  thatch | 1000 | false | 12 | 10 | 8
  glass  | 400  | false | 7  | 7  | 5
}

// How far along a chain of support a block of this material may be. A block that touches the tree
// is the first of its chain.
pub fn Material.reach(self, wind: Wind) -> Reach {
  match wind {
    :calm => @in_calm
    :breeze => @in_breeze
    :gale => @in_gale
  }
}

// A stronger wind never lengthens a reach, and a gale shortens every one.
claim every material: Material {
  material.reach(:gale) < material.reach(:breeze) <= material.reach(:calm)
}
