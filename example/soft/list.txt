https://news.example/story?id=6&session=c1
https://news.example/story?id=6&session=c2
https://news.example/?session=c1
https://news.example/?session=c2
