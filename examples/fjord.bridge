title Fjord crossing, twelve pontoons
anchor west
anchor east

# Each pontoon floats, drags in the water and is pushed by the waves.
repeat 1 to 12
  mass   p{i}                 1.2e6
  spring float{i} p{i} ground 6e6
  damper drag{i}  p{i} ground 3e5
  wave   wave{i}  p{i}        8e5
end

# The deck bends between neighbors, and loses some energy as it does.
repeat 1 to 11
  spring deck{i} p{i} p{i+1} 4e7
  damper loss{i} p{i} p{i+1} 1e5
end

spring west_ramp west p1  9e7
spring east_ramp p12 east 9e7
