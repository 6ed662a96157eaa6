import system { FakeStdout }

test "the demo draws the park and refuses the yard" {
  var stdout = FakeStdout.new()
  with Console = edit stdout { main() }
  expect stdout.out.utf8_lossy().trim_end() == """
    The park has an area of 210:
      ring 1 is a shell, centered near (16, 5)
        ring 2 is a hole in it
      ring 0 is an island, centered near (17, 5)
        #############################
       #............................#
      #......#################......#
     #......#                 #.....#
    #......#      #######      #....#
    #.....#       #.....#       #...#
    #......#      #######      #....#
    #.......#                 #.....#
    #........#################......#
    #...............................#
    #################################
    The yard is refused:
      ring 0 edge 0 (0, 0)-(5, 3) crosses ring 0 edge 2 (5, 0)-(0, 3) at (5/2, 3/2)
      ring 0 edge 1 (5, 3)-(5, 0) overlaps ring 1 edge 3 (5, 2)-(5, 1) from (5, 1) to (5, 2)
    """
}
