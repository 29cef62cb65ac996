// The drawings that the scenes read and expect.
import server/scenarios { write_file }

pub const speck = "flake\n#"

pub const three_drawings = """
  flake 882
      # . . . #
     . # . . # .
    . . # . # . .
   . . . # # . . .
  # # # # . # # # .
   . . . # # . . .
    . . # . # . .
     . # . . # .
      # . . . #

  flake from the porch, #2
      # . # . .
     # # . # # .
    # . # . # . .
   . . . # . . # #
  . # . . . . # . #
   . . # # # . # .
    # . # # . . .
     . . . . . #
      . . . . .
  flake
      . . . . .
     . # . . # .
    . . # . # . .
   . . . # # . . .
  . # # # # # # # .
   . . . # # . . .
    . . # . # . .
     . # . . # .
      . . . . .

  """

pub const large_star = """
  flake 1
           # . . . . . . . . #
          . # . . . . . . . # .
         . . # . . . . . . # . .
        . . . # . . . . . # . . .
       . . . . # . . . . # . . . .
      . . . . . # . . . # . . . . .
     . . . . . . # . . # . # . . . .
    . . . . . . . # . # . . . . . . .
   . . . . . . . . # # . . . . . . . .
  # # # # # # # # # # # # # # # # # # #
   . . . . . . . . # # . . . . . . . .
    . . . . . . . # . # . . . . . . .
     . . . . . . # . . # . . . . . .
      . . . . . # . . . # . . . . .
       . . . . # . . . . # . . . .
        . . . # . . . . . # . . .
         . . # . . . . . . # . .
          . # . . . . . . . # .
           # . . . . . . . . #

  """

pub const widened_porch_flake = """
  flake 2
           . . . . . . . . . .
          . . . . . . . . . . .
         . . . . . . . . . . . .
        . . . . . . . . . . . . .
       . . . . . . . . . . . . . .
      . . . . . # . # . . . . . . .
     . . . . . # # . # # . . . . . .
    . . . . . # . # . # . . . . . . .
   . . . . . . . . # . . # # . . . . .
  . . . . . . # . . . . # . # . . . . .
   . . . . . . . # # # . # . . . . . .
    . . . . . # . # # . . . . . . . .
     . . . . . . . . . . # . . . . .
      . . . . . . . . . . . . . . .
       . . . . . . . . . . . . . .
        . . . . . . . . . . . . .
         . . . . . . . . . . . .
          . . . . . . . . . . .
           . . . . . . . . . .

  """

pub const three_of_radius_4 = """
  flake 1
      # . . . #
     . # . . # .
    . . # . # # .
   . . . # # . . .
  # # # # # # # # #
   . . . # # . . .
    . . # . # . .
     . # . . # .
      # . . . #
  flake 2
      # . # . .
     # # . # # .
    . . . . # . .
   . . . # . . # #
  . . . . . . # . #
   . . # # # . # .
    # . # # . . .
     . . . . . #
      . . . . .
  flake 3
      . . . . .
     . # . # # .
    . # # . # . .
   . . . # # . # .
  . # # # # # # # .
   . # . # # . . .
    . . # . # # .
     . # # . # .
      . . . . .

  """

pub const with_wide_margin = """
  flake with a wide margin
           . . . . . . . . . .
          . . . . . . . . . . .
         . . . . . . . . . . . .
        . . . . . . . . . . . . .
       . . . . . . . . . . . . . .
      . . . . . . . . . . . . . . .
     . . . . . . . . . . . . . . . .
    . . . . . . . # . # . . . . . . .
   . . . . . . . . # # . . . . . . . .
  . . . . . . . # # # # # . . . . . . .
   . . . . . . . . # # . . . . . . . .
    . . . . . . . # . # . . . . . . .
     . . . . . . . . . . . . . . . .
      . . . . . . . . . . . . . . .
       . . . . . . . . . . . . . .
        . . . . . . . . . . . . .
         . . . . . . . . . . . .
          . . . . . . . . . . .
           . . . . . . . . . .

  """

pub const with_narrow_margin = """
  flake 4
      . . . . .
     . . . . . .
    . . # . # . .
   . . . # # . . .
  . . # # # # # . .
   . . . # # . . .
    . . # . # . .
     . . . . . .
      . . . . .

  """

// The six flakes of radius 9 that seed 22 grows.
pub const winter_22 = """
  flake 1
           . . . . . . . . . .
          . . . . . . . . . . .
         . . . . . . . . . . . .
        . . . # . . . . . # . . .
       . . . . # # . . # # . . . .
      . . . . # # . . . # # . . . .
     . . . . . . # # # # . . . . . .
    . . . . . . # # . # # . . . . . .
   . . . . # . # . # # . # . # . . . .
  . . . # # # # # # # # # . # # # . . .
   . . . . # . # . # # . # . # . . . .
    . . . . . . # # . # # . . . . . .
     . . . . . . # # # # . . . . . .
      . . . . # # . . . # # . . . .
       . . . . # # . . # # . . . .
        . . . # . . . . . # . . .
         . . . . . . . . . . . .
          . . . . . . . . . . .
           . . . . . . . . . .
  flake 2
           # . . . . . . . . #
          # # # . . . . . . # #
         # # # # . . . . . # # .
        # . # # # # # . # # . . .
       # . . . # # # # # # # # . .
      . . . # # # # # . # . # . # .
     . . . . # # # # # # # . # # # .
    . . . . . # . # # # # # # # # # .
   . # # # . . # # # # # # # # # # # .
  . # # # # # # # # # # # # # # # # # #
   . # # # # # # # # # # # # # # # # #
    . # # # # # # # # # # # # # # # #
     . # # # # . # # # # . . # # # #
      . # . . # # . # # # # # . # #
       . . . # # # . . . # . . . .
        . . . # # # # # # # # # .
         . . # # # # . . # # # .
          . # # # # # . . . # #
           # # # # # . . . . #
  flake 3
           . . . . . . . . . .
          . # # . . . . . # # .
         . # # # . . . . # # # .
        . . # # . . . . . # # . .
       . . . . # . . . . # . . . .
      . . . . . # . . . # . . . . .
     . . . . . . # . . # . . . . . .
    . . . . . . . # # # . . . . . . .
   . # # . . . . # # # # . . . . # # .
  . # # # # # # # # # # # # # # # # # .
   . # # . . . . # # # # . . . . # # .
    . . . . . . . # # # . . . . . . .
     . . . . . . # . . # . . . . . .
      . . . . . # . . . # . . . . .
       . . . . # . . . . # . . . .
        . . # # . . . . . # # . .
         . # # # . . . . # # # .
          . # # . . . . . # # .
           . . . . . . . . . .
  flake 4
           . . . . . . . . . .
          . # . # . . . # . # .
         . . # # # . . # # # . .
        . # # # # . . . # # # # .
       . . # # # . . . . # # # . .
      . . . . . # . . . # . . . . .
     . . . . . . # . . # . . . . . .
    . # # . . . . # # # . . . . # # .
   . . # # . . . # # # # . . # # # . .
  . # # # # # # # # # # # # # # # # # .
   . # # # . . . # # # # . . . # # . .
    . # # . . . . # # # . . . . # # .
     . . . . . . # . . # . . . . . .
      . . . . . # . . . # . . . . .
       . . # # # . . . . # # # . .
        . # # # # . . . # # # # .
         . . # # # . . # # # . .
          . # . # . . . # . # .
           . . . . . . . . . .
  flake 5
           # . . . . . . . . #
          . # . . # . . . . # .
         . . # . # . . . . # . .
        . . . # # . . . . # . . .
       . . . . # . # . . # # # # .
      . . . . . # # . # # . . . . .
     . # . . . # # . . # # # . . . .
    . . # . # . . # . # . . . . . . .
   . . . # . # . . # # . . # . . . . .
  # # # # # # # # # # # # # # # # # . #
   . . . . . # . . # # . . # . # . . .
    . . . . . . . # . # . . # . # . .
     . . . . # # # . . # # . # . # .
      . . . . . # # . # # . . . . .
       . # # # # . . # . # . . . .
        . . . # . . . . # # . . .
         . . # . . . . # . # . .
          . # . . . . # . . # .
           # . . . . . . . . #
  flake 6
           # . . . . . . . . #
          . # # . . . . . # # .
         . # # # . . . . # # # .
        . . # # . . . . . # # . .
       . . . . # . . . . # . . . .
      . . . . . # # . # # . . . . .
     . . . . . # # # # # # . . . . .
    . . . . . . # # . # # . . . . . .
   . # # # . # # . # # . # # . . # # .
  # # # # # # # # # # # # # # # # # # .
   . # # . . # # . # # . # # . . # # .
    . . . . . . # # . # # . . . . . .
     . . . . . # # # # # # . . . . .
      . . . . . # # . # # . . . . .
       . . . . # . . . . # . . . .
        . . # . . . . . . # # . .
         . # # # . . . . # # # .
          . # # . . . . . # # .
           # . . . . . . . . #

  """

pub fn write_drawings() {
  write_file("speck", speck)
  write_file("star", large_star)
}
