cable,uncertainty,route
Main Street fiber,1.5,"LINESTRING (0 50, 200 50)"
Old service loop,0.5,"LINESTRING (65 65, 70 70, 75 65)"
Mill Lane copper,2,"LINESTRING (125 50, 125 100)"
