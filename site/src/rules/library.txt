# List
map : (a -> b) -> [a] -> [b] | Applies a function to every item.
filter : (a -> Bool) -> [a] -> [a] | Keeps the items that pass a test.
filterMap : (a -> Maybe b) -> [a] -> [b] | Transforms every item, and keeps the answers that exist.
flatMap : (a -> [b]) -> [a] -> [b] | Turns each item into a list, and joins those lists.
foldLeft : (b -> a -> b) -> b -> [a] -> b | Combines the items into one value, from the first to the last.
foldRight : (a -> b -> b) -> b -> [a] -> b | Combines the items into one value, from the last to the first.
scan : (b -> a -> b) -> b -> [a] -> [b] | Folds from the left, and keeps every value along the way.
unfold : (b -> Maybe (a, b)) -> b -> [a] | Grows a list from a seed, until the step gives nothing.
length : [a] -> Int | Counts the items.
isEmpty : [a] -> Bool | Says whether there are no items.
first : [a] -> Maybe a | The first item, if there is one.
last : [a] -> Maybe a | The last item, if there is one.
at : Int -> [a] -> Maybe a | The item at a position, counting from zero.
find : (a -> Bool) -> [a] -> Maybe a | The first item that passes a test.
position : (a -> Bool) -> [a] -> Maybe Int | Where the first item that passes a test is.
any : (a -> Bool) -> [a] -> Bool | Says whether at least one item passes a test.
all : (a -> Bool) -> [a] -> Bool | Says whether every item passes a test.
count : (a -> Bool) -> [a] -> Int | Counts the items that pass a test.
contains : a -> [a] -> Bool | Says whether a value is among the items.
lookup : a -> [(a, b)] -> Maybe b | The value that goes with a key, in a list of pairs.
reverse : [a] -> [a] | Puts the items in the opposite order.
sort : [a] -> [a] | Puts the items in ascending order.
unique : [a] -> [a] | Drops repeats, and keeps the first of each.
sortBy : (a -> b) -> [a] -> [a] | Sorts by a key that is worked out from each item.
sortWith : (a -> a -> Order) -> [a] -> [a] | Sorts by a comparison of your own.
maximumBy : (a -> b) -> [a] -> Maybe a | The item with the greatest key.
take : Int -> [a] -> [a] | Keeps the first few items.
drop : Int -> [a] -> [a] | Leaves out the first few items.
takeWhile : (a -> Bool) -> [a] -> [a] | Keeps items until one fails a test.
splitAt : Int -> [a] -> ([a], [a]) | Cuts a list in two at a position.
partition : (a -> Bool) -> [a] -> ([a], [a]) | Separates the items that pass a test from those that fail.
slice : (Int, Int) -> [a] -> [a] | The items from one position up to another.
chunks : Int -> [a] -> [[a]] | Cuts a list into runs of one length.
windows : Int -> [a] -> [[a]] | Every run of neighbors of one length.
flatten : [[a]] -> [a] | Joins several lists into one.
transpose : [[a]] -> [[a]] | Turns rows into columns.
permutations : [a] -> [[a]] | Every order that the items could be in.
singleton : a -> [a] | A list of one item.
repeat : Int -> a -> [a] | A list of copies of one value.
prepend : a -> [a] -> [a] | Puts an item at the front.
intersperse : a -> [a] -> [a] | Puts a value between each item and the next.
append : [a] -> [a] -> [a] | Joins two lists end to end.
uncons : [a] -> Maybe (a, [a]) | Separates the first item from the rest.
range : Int -> Int -> [Int] | The whole numbers from one up to another.
numbered : [a] -> [(Int, a)] | Pairs each item with its position.
neighbors : [a] -> [(a, a)] | Pairs each item with the next.
zip : [a] -> [b] -> [(a, b)] | Pairs up two lists, item by item.
cross : [a] -> [b] -> [(a, b)] | Pairs every item of one list with every item of another.
zipWith : (a -> b -> c) -> [a] -> [b] -> [c] | Combines two lists, item by item.
unzip : [(a, b)] -> ([a], [b]) | Splits a list of pairs into a pair of lists.
unzip3 : [(a, b, c)] -> ([a], [b], [c]) | Splits a list of triples into three lists.

# Pair
make : a -> b -> (a, b) | Puts two values together.
first : (a, b) -> a | The left half of a pair.
second : (a, b) -> b | The right half of a pair.
swap : (a, b) -> (b, a) | Exchanges the halves.
twin : a -> (a, a) | Pairs a value with itself.
mapFirst : (a -> c) -> (a, b) -> (c, b) | Transforms the left half.
mapSecond : (b -> c) -> (a, b) -> (a, c) | Transforms the right half.
mapBoth : (a -> c) -> (b -> d) -> (a, b) -> (c, d) | Transforms each half with its own function.
fork : (a -> b) -> (a -> c) -> a -> (b, c) | Gives one value to two functions.

# Maybe
just : a -> Maybe a | A value that is there.
withDefault : a -> Maybe a -> a | The value if it is there, and otherwise a default.
isPresent : Maybe a -> Bool | Says whether the value is there.
map : (a -> b) -> Maybe a -> Maybe b | Transforms the value, if it is there.
andThen : Maybe a -> (a -> Maybe b) -> Maybe b | Goes on to another step that may give nothing.
orElse : Maybe a -> Maybe a -> Maybe a | The first of two values that is there.
both : Maybe a -> Maybe b -> Maybe (a, b) | Pairs two values, if both are there.
flatten : Maybe (Maybe a) -> Maybe a | Removes one layer of doubt.
present : [Maybe a] -> [a] | Drops the missing values.
sequence : [Maybe a] -> Maybe [a] | All the values, as long as none is missing.
toList : Maybe a -> [a] | A list of one item or none.

# Result
succeed : a -> Result e a | A result that went well.
fail : e -> Result e a | A result that went wrong.
map : (a -> b) -> Result e a -> Result e b | Transforms a success.
mapError : (e -> f) -> Result e a -> Result f a | Transforms an error.
andThen : Result e a -> (a -> Result e b) -> Result e b | Goes on to another step that may fail.
withDefault : a -> Result e a -> a | The success, or a default in place of an error.
toMaybe : Result e a -> Maybe a | Forgets what the error was.
fromMaybe : e -> Maybe a -> Result e a | Gives a reason for a missing value.
sequence : [Result e a] -> Result e [a] | All the successes, or the first error.
separate : [Result e a] -> ([e], [a]) | Sorts results into errors and successes.

# Function
identity : a -> a | Returns what it is given.
always : a -> b -> a | Returns its first argument, whatever the second is.
pipe : a -> (a -> b) -> b | Gives a value to a function.
compose : (b -> c) -> (a -> b) -> a -> c | Runs one function on the answer of another.
flip : (a -> b -> c) -> b -> a -> c | Exchanges a function's first two arguments.
curry : ((a, b) -> c) -> a -> b -> c | Lets a function of a pair take the halves one at a time.
uncurry : (a -> b -> c) -> (a, b) -> c | Lets a function of two arguments take a pair.
times : Int -> (a -> a) -> a -> a | Applies a function a number of times.
until : (a -> Bool) -> (a -> a) -> a -> a | Applies a function until the answer passes a test.
fix : (a -> a) -> a | The least fixed point of a function.
memoize : (a -> b) -> a -> b | Remembers a function's answers.

# Map
empty : Map k v | A map with no entries.
fromList : [(k, v)] -> Map k v | Builds a map from pairs. A later key wins.
toList : Map k v -> [(k, v)] | The entries, in the order of their keys.
get : k -> Map k v -> Maybe v | The value for a key, if it has one.
getOr : v -> k -> Map k v -> v | The value for a key, or a default.
has : k -> Map k v -> Bool | Says whether a key has a value.
insert : k -> v -> Map k v -> Map k v | Sets the value for a key.
remove : k -> Map k v -> Map k v | Takes out a key and its value.
update : k -> (v -> v) -> Map k v -> Map k v | Transforms the value for one key.
keys : Map k v -> [k] | The keys, in order.
values : Map k v -> [v] | The values, in the order of their keys.
size : Map k v -> Int | Counts the entries.
mapValues : (v -> w) -> Map k v -> Map k w | Transforms every value.
merge : (v -> v -> v) -> Map k v -> Map k v -> Map k v | Joins two maps, combining the values of shared keys.
invert : Map k v -> Map v [k] | Lists the keys that have each value.
groupBy : (a -> k) -> [a] -> Map k [a] | Sorts items into groups that share a key.
tally : [a] -> Map a Int | Counts how often each item appears.

# Set
fromList : [a] -> Set a | The distinct items of a list.
toList : Set a -> [a] | The members, in order.
has : a -> Set a -> Bool | Says whether a value is a member.
insert : a -> Set a -> Set a | Adds a member.
size : Set a -> Int | Counts the members.
union : Set a -> Set a -> Set a | The members of either set.
intersection : Set a -> Set a -> Set a | The members of both sets.
isSubset : Set a -> Set a -> Bool | Says whether the second set has all of the first.
jaccard : Set a -> Set a -> Float | How much two sets overlap, from 0 to 1.
map : (a -> b) -> Set a -> Set b | Transforms every member.

# Text
length : Text -> Int | Counts the characters.
trim : Text -> Text | Removes the spaces at both ends.
lowercase : Text -> Text | Puts every letter in lower case.
words : Text -> [Text] | Splits a text at its spaces.
lines : Text -> [Text] | Splits a text at its line breaks.
split : Text -> Char -> [Text] | Splits a text wherever a character appears.
join : Text -> [Text] -> Text | Joins texts, with a separator between them.
contains : Text -> Text -> Bool | Says whether the first text appears in the second.
replace : (Text, Text) -> Text -> Text | Replaces one phrase with another, throughout a text.
repeat : Int -> Text -> Text | Joins copies of a text.
padLeft : Int -> Char -> Text -> Text | Fills a text out to a width.
characters : Text -> [Char] | The characters of a text.
fromCharacters : [Char] -> Text | Joins characters into a text.
toInt : Text -> Maybe Int | Reads a whole number.
toFloat : Text -> Maybe Float | Reads a real number.
toDate : Text -> Maybe Date | Reads a date such as 1965-01-31.
editDistance : Text -> Text -> Int | The fewest edits that turn one text into another.
wordCounts : Text -> Map Text Int | Counts how often each word appears.
readCsv : Text -> Result Text [[Text]] | Reads rows of comma-separated fields.
show : a -> Text | Writes out any value, for debugging.

# Number
round : Float -> Int | The nearest whole number.
toFloat : Int -> Float | The same number, as a real.
squareRoot : Float -> Float | The square root.
power : Float -> Int -> Float | Raises a number to a whole power.
gcd : Int -> Int -> Int | The greatest common divisor.
choose : Int -> Int -> Int | The binomial coefficient.
divide : Int -> Int -> (Int, Int) | The quotient and the remainder.
isPrime : Int -> Bool | Says whether a number is prime.
factors : Int -> [Int] | The prime factors, smallest first.
total : [Int] -> Int | Adds up whole numbers.
clamp : (Float, Float) -> Float -> Float | Keeps a number within an interval.
format : Int -> Float -> Text | Writes a number with so many decimal places.
compare : a -> a -> Order | Says which of two values comes first.
derivative : (Float -> Float) -> Float -> Float | Estimates a function's slope at a point.
integrate : (Float -> Float) -> (Float, Float) -> Float | Estimates the area under a function, over an interval.
findRoot : (Float -> Float) -> Float -> Float -> Maybe Float | Looks for a zero between two points.

# Stats
sum : [Float] -> Float | Adds up a sample.
mean : [Float] -> Float | The average of a sample.
median : [Float] -> Float | The middle value of a sample.
deviation : [Float] -> Float | The standard deviation of a sample.
mode : [a] -> Maybe a | The value that appears most often.
quantile : Float -> [Float] -> Float | The value below which a share of the sample falls.
weightedMean : [(Float, Float)] -> Float | The average of values that each have a weight.
standardize : [Float] -> [Float] | Rescales a sample to a mean of 0 and a deviation of 1.
movingAverage : [Float] -> Int -> [Float] | Smooths a series over a window.
correlation : [Float] -> [Float] -> Float | Pearson's correlation between two samples.
tTest : ([Float], [Float]) -> Float | The p-value of Welch's test on two groups.
confidence : Float -> [Float] -> (Float, Float) | A confidence interval for the mean.
fitLine : [(Float, Float)] -> (Float, Float) | The slope and intercept of the least-squares line.
ranks : [a] -> [Int] | Where each value would be if they were sorted.
frequencies : [a] -> [(a, Int)] | Each value and its count, the commonest first.
meanByGroup : [(a, Float)] -> Map a Float | The average of the observations in each group.
scoresAndLabels : [(a, Float)] -> ([Float], [a]) | Pulls the scores out of labeled observations, and then the labels.

# Random
uniform : (Float, Float) -> Random Float | Draws evenly from an interval.
normal : Float -> Float -> Random Float | Draws from a bell curve with a mean and a deviation.
coin : Float -> Random Bool | Tosses a biased coin.
pick : [a] -> Random a | Draws one item.
weighted : [(a, Float)] -> Random a | Draws one item, in proportion to its weight.
shuffle : [a] -> Random [a] | Puts the items in a random order.
sample : Int -> [a] -> Random [a] | Draws several items, without replacement.
holdOut : Float -> [a] -> Random ([a], [a]) | Splits data into a training set and a test set.
bootstrap : Int -> ([a] -> b) -> [a] -> Random [b] | Works out a statistic on many resamples.
map : (a -> b) -> Random a -> Random b | Transforms what is drawn.
run : Int -> Random a -> a | Makes the draw, from a seed.

# Matrix
fromRows : [[a]] -> Maybe (Matrix a) | Builds a matrix, if the rows are all one length.
toRows : Matrix a -> [[a]] | The rows, from the top.
build : (Int, Int) -> (Int -> Int -> a) -> Matrix a | Builds a matrix from a formula for each cell.
identity : Int -> Matrix Float | The identity matrix of a size.
shape : Matrix a -> (Int, Int) | The numbers of rows and columns.
at : (Int, Int) -> Matrix a -> Maybe a | The cell at a row and a column.
diagonal : Matrix a -> [a] | The cells on the main diagonal.
transpose : Matrix a -> Matrix a | Turns rows into columns.
map : (a -> b) -> Matrix a -> Matrix b | Transforms every cell.
multiply : Matrix Float -> Matrix Float -> Matrix Float | The product of two matrices.
determinant : Matrix Float -> Float | The determinant of a square matrix.
eigenvalues : Matrix Float -> [Float] | The eigenvalues of a symmetric matrix.
solve : Matrix Float -> [Float] -> Maybe [Float] | Solves a linear system, if it has one solution.

# Tree
node : a -> [Tree a] -> Tree a | Builds a tree from a label and its branches.
label : Tree a -> a | The label at the root.
branches : Tree a -> [Tree a] | The trees just below the root.
leaves : Tree a -> [a] | The labels at the tips, from left to right.
depth : Tree a -> Int | The length of the longest branch.
map : (a -> b) -> Tree a -> Tree b | Transforms every label.
fold : (a -> [b] -> b) -> Tree a -> b | Combines a tree into one value, from the tips up.
cluster : (a -> a -> Float) -> [a] -> Tree [a] | Groups items into a hierarchy, by their distances.

# Graph
fromEdges : [(a, a)] -> Graph a | Builds a graph from its edges.
edges : Graph a -> [(a, a)] | Every edge, as the nodes that it joins.
nodes : Graph a -> [a] | Every node.
connect : (a, a) -> Graph a -> Graph a | Adds an edge.
neighbors : Graph a -> a -> [a] | The nodes one step from a node.
shortestPath : Graph a -> (a, a) -> Maybe [a] | The shortest way from one node to another.
components : Graph a -> [Set a] | The groups of nodes that are joined to each other.
topologicalOrder : Graph a -> Maybe [a] | An order in which every edge points forward.
hasCycle : Graph a -> Bool | Says whether some path returns to where it began.
centrality : Graph a -> Map a Float | How important each node is, by PageRank.

# Plot
line : [(Float, Float)] -> Chart | Draws a line through points.
scatter : [Float] -> [Float] -> Chart | Draws one sample against another.
bars : [(Text, Float)] -> Chart | Draws a bar for each label.
histogram : Int -> [Float] -> Chart | Draws a sample in so many bins.
curve : (Float, Float) -> (Float -> Float) -> Chart | Draws a function over an interval.
heatmap : Matrix Float -> Chart | Draws a matrix as a grid of colors.
barAxes : [(Text, Float)] -> ([Text], [Float]) | Separates a bar chart's labels from its heights.
titled : Text -> Chart -> Chart | Gives a chart a title.
overlay : [Chart] -> Chart | Draws several charts on the same axes.
toSvg : Chart -> Text | Writes a chart as a picture for a paper.

# Paper
fromDoi : Text -> Maybe Paper | Looks up a paper by its DOI.
readBibtex : Text -> Result Text [Paper] | Reads a bibliography.
title : Paper -> Text | A paper's title.
authors : Paper -> [Text] | A paper's authors, in order.
published : Paper -> Date | When a paper came out.
references : Paper -> [Paper] | The papers that a paper cites.
cites : Paper -> Paper -> Bool | Says whether one paper cites another.
between : (Date, Date) -> [Paper] -> [Paper] | Keeps the papers that came out between two dates.
byAuthor : Text -> [Paper] -> [Paper] | Keeps the papers that someone wrote.
hIndex : [Paper] -> Int | The largest h for which h papers each have h citations.
citationGraph : [Paper] -> Graph Paper | Joins each paper to those that it cites.
