name,area
West,"POLYGON ((0 0, 100 0, 100 100, 0 100, 0 0))"
South,"POLYGON ((100 0, 120 0, 120 60, 100 60, 100 0))"
East,"POLYGON ((120 0, 200 0, 200 100, 120 100, 120 0))"
