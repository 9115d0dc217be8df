
4102022255 13889 5 3 13722
