address,fingerprint
https://news.example/story?id=1&session=a1,9f2c
https://news.example/story?id=1&session=b1,9f2c
https://news.example/story?id=2&session=a2,41d0
https://news.example/story?id=2&session=b2,41d0
https://news.example/story?id=3&session=a3,e85b
https://news.example/story?id=3&session=b3,e85b
https://news.example/story?id=4&session=a4,27c9
https://news.example/story?id=4&session=b4,27c9
https://news.example/story?id=5&session=a5,b6a3
https://news.example/story?id=5&session=b5,b6a3
https://news.example/?session=a6,70e1
https://news.example/?session=b6,d458
