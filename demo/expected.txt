0.0s  wrote AT+SYNC=7001\r
0.1s  in step
0.1s  wrote AT+SEND=13:cast 1: 4.2 C\r
0.2s  notice: signal(1)
0.3s  reading 1: answered(sent(0))
0.3s  wrote AT+SEND=13:cast 2: 3.9 C\r
2.1s  message: \r\n+SENT: 99\r\nOK\r\n
4.0s  notice: signal(4)
5.3s  reading 2: unknown(timed_out)
5.3s  wrote AT+SYNC=7002\r
8.3s  wrote AT+SYNC=7003\r
9.3s  late, and credited to nothing: answer(sent(1))
9.4s  late, and credited to nothing: ok
9.5s  in step
9.5s  wrote AT+SEND=13:cast 3: 3.1 C\r
9.7s  reading 3: answered(sent(2))
