main 20
main;gc;mark;mark 267
main;gc;mark;mark;mark;mark 174
main;gc;sweep 175
main;gc;sweep;free 141
main;serve 63
main;serve;accept 169
main;serve;epoll_wait 402
main;serve;handle_request 91
main;serve;handle_request;auth;session_cache_get 112
main;serve;handle_request;auth;session_cache_get;lru_touch 296
main;serve;handle_request;auth;session_cache_get;siphash 257
main;serve;handle_request;auth;verify_token 72
main;serve;handle_request;auth;verify_token;hmac_sha256 388
main;serve;handle_request;list_orders 85
main;serve;handle_request;list_orders;db_query 133
main;serve;handle_request;list_orders;db_query;decode_row 438
main;serve;handle_request;list_orders;db_query;decode_row;malloc 93
main;serve;handle_request;list_orders;db_query;socket_read 906
main;serve;handle_request;list_orders;sort_orders;merge_sort;merge_sort;compare_dates 319
main;serve;handle_request;list_orders;sort_orders;merge_sort;merge_sort;merge_sort 232
main;serve;handle_request;log;clock_gettime 17
main;serve;handle_request;log;format_ip 11
main;serve;handle_request;log;format_time 5
main;serve;handle_request;log;lock 13
main;serve;handle_request;log;unlock 11
main;serve;handle_request;log;write 8
main;serve;handle_request;parse_body 43
main;serve;handle_request;parse_body;parse_value 123
main;serve;handle_request;parse_body;parse_value;parse_object 160
main;serve;handle_request;parse_body;parse_value;parse_object;parse_value;parse_object;parse_value;parse_string 332
main;serve;handle_request;parse_body;parse_value;parse_object;parse_value;parse_string 211
main;serve;handle_request;parse_body;parse_value;parse_object;parse_value;parse_string;malloc 107
main;serve;handle_request;render 63
main;serve;handle_request;render;template 266
main;serve;handle_request;render;template;format_price 157
main;serve;handle_request;render;template;format_price;regex_match 205
main;serve;handle_request;render;template;template;escape_html 504
main;serve;handle_request;send;gzip;crc32 136
main;serve;handle_request;send;gzip;deflate 607
main;serve;handle_request;send;socket_write 331
