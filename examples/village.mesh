# The mill is named first, so it's the root. The school and the inn share a side link.
#
#           mill
#          /    \
#       barn    forge
#        |      /   \
#     school - inn  well
#        |
#       farm
link mill barn
link mill forge
link barn school
link forge inn
link forge well
link school inn
link school farm

# The inn's packet takes the side link. The well's doesn't, as the forge can't see it.
at 20 send inn farm
at 20 send well farm

# The school and the farm move below the inn, and the farm tells the inn and the well.
at 40 cut barn school
at 90 send well farm

# The well dies, and a new pump inherits its address.
at 100 crash well
at 150 link forge pump
at 170 send farm well

end 200
