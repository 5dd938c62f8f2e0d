# halfspaces

A Stet package that turns linear inequalities into the exact corners, edges and endless directions
of the region that they describe.
