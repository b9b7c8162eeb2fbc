https://news.example/story?id=4&session=e2
https://news.example/story?id=4&session=f5
https://news.example/story?id=1&session=f5
https://blog.example/figs
https://blog.example/figs?utm_source=feed&utm_medium=rss
https://senate.example/minutes?session=119
https://senate.example/minutes?session=120
