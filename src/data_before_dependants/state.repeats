cя!ёU^їё^жньхTЂ{nx2hЮIЂМEк=-дКЃэeu