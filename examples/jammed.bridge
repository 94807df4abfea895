title A jammed ramp on a rising tide
anchor quay

repeat 1 to 8
  mass   p{i}
  spring float{i} p{i} ground
end

# The ramp has jammed and the first two pontoons are bolted together, so they can't move.
# Yet the tide lifts the second one.
strut  ramp quay p1
strut  bolt p1 p2
motion tide p2

repeat 2 to 7
  spring deck{i} p{i} p{i+1}
end

# A mooring line, with a shock absorber in series.
joint  shackle
spring line     p8 shackle
damper absorber shackle ground
wave   swell    p8
