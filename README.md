# fewest
Finds the cheapest table of prefix or range rules that gives every key an acceptable value, using broad rules with narrower exceptions on top.
