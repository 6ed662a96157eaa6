# polygons

A Stet package that checks loose rings of integer points, and sorts them into polygons with holes.
