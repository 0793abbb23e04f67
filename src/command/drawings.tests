// The larger levels that the command's tests use.

// In these three, someone is walled off, and there are too many states to search.
pub const leaf_in_rock = """
  ..............#@
  ..............##
  ................
  ..*..*..*..*..*.
  .*..*..*..*..*..
  ..*..*..*..*..*.
  >>A.*.*.*.**.B<<
  ################
  """

pub const leaf_in_bark = """
  ................
  ..............%.
  .............%@%
  ..............%.
  ................
  ....*.....%.....
  ......*..*%.....
  ..%.......%..*..
  ..%...##...*....
  .*%.*...........
  >>A.....*...B<<.
  ######..########
  """

pub const trunk_between_them = """
  ............%.....
  ............%.....
  ............%...@.
  ............%.....
  ....*.......%.....
  .......*...*%..*..
  ..%.........%.....
  ..%...##....%.*...
  .*%......*..%.....
  >>A.....*...%.B<<.
  ######..##########
  """

pub const long_search = """
  ................
  ................
  ..............@.
  ................
  ................
  ....*.....%.....
  .........*%.....
  ..%.......%..*..
  ..%...##........
  .*%.............
  >>A.....*...B<<.
  ######..########

  """

pub const long_search_cropped = """
  ..............@
  ...............
  ...............
  ..........%....
  .........*%....
  ..........%..*.
  ...............
  ...............
  >>A.....*...B<<
  ..#..#...#.#..#

  """

// In each of these, the only way to the leaf is through a bare row or column at the edge.
pub const way_over_the_top = """
  ..................
  ............%.....
  ............%.....
  ............%...@.
  ............%.....
  ....*.......%.....
  .......*...*%..*..
  ..%.........%.....
  ..%...##....%.*...
  .*%.*....*..%.....
  >>A...>>B...%.....
  ##################
  keep 2-12 1-18

  """

// B is already on the leaf's side of the trunk.
pub const way_over_the_top_for_a =
  way_over_the_top.replace(">>A...>>B...%.....", ">>A.........%..B<<")

pub const way_under_the_floor = """
  .........%........
  ....*....%........
  .......*.%........
  ..%......%........
  ..%...*..%........
  .*%.*..*.%........
  >>A..>>B.%..@.....
  #######%.%.%######
  #######%.%.%######
  ..................
  keep 1-9 1-18

  """

pub const way_up_the_left = """
  ...@..............
  .%%%%%%%%%%%%%%%%%
  .%................
  .%....*.....*.....
  .%.......*.....*..
  .%..*.............
  .%......##...*....
  .%.*..*....*......
  ...A<<...B<<......
  .#################
  keep 1-10 2-18

  """

pub const way_up_the_right = """
  ..............@...
  %%%%%%%%%%%%%%%%%.
  ................%.
  .....*.....*....%.
  ..*.....*.......%.
  .............*..%.
  ....*...##......%.
  ......*....*..*.%.
  ......>>B...>>A...
  #################.
  keep 1-10 1-17

  """

pub const way_over_the_top_with_margin = """
  .....................
  .....................
  .....................
  .............%.......
  .............%.......
  .............%...@...
  .............%.......
  .....*.......%.......
  ........*...*%..*....
  ...%.........%.......
  ...%...##....%.*.....
  ..*%.*....*..%.......
  .>>A...>>B...%.......
  .##################..
  keep 4-14 2-19

  """
