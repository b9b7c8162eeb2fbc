address,fingerprint
https://news.example/story?id=1,9f2c
https://news.example/story?id=1&session=a1,9f2c
https://news.example/story?id=2&session=b7,41d0
https://news.example/story?id=2&session=c3,41d0
https://news.example/story?id=3&session=,e85b
https://news.example/story?id=3&session=d9,e85b
https://blog.example/tea,77aa
https://blog.example/tea?utm_source=feed&utm_medium=rss,77aa
https://blog.example/jam,03be
https://blog.example/jam?utm_source=letter&utm_medium=mail,03be
https://blog.example/rye?utm_source=feed&utm_medium=rss,c614
https://blog.example/rye?utm_source=letter&utm_medium=mail,c614
https://senate.example/minutes?session=117,5d19
https://senate.example/minutes?session=118,b2f8
