`stet prove` writes found/, and removes the files there that it no longer needs. It keeps two for
some functions, such as `Room.leave` and `Hall.obey`. Neither is left over from an older version:
proving from an empty folder writes both again.
