trait,want,weight
yield,more,3
alpha,more,1
linalool,more,2
thiols,more,1
