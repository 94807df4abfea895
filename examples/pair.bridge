title Two pontoons
mass   west 1.2e6
mass   east 1.2e6
spring deck west east 4e7
damper drag east ground 3e5
wave   swell west 8e5
