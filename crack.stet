// Loads a sheet of glass within its plane, and follows the cracks that cross it.
