main 44
main;gc;mark;mark 703
main;gc;mark;mark;mark;mark 492
main;gc;sweep 472
main;gc;sweep;free 366
main;serve 133
main;serve;accept 325
main;serve;epoll_wait 965
main;serve;handle_request 204
main;serve;handle_request;auth;load_session 129
main;serve;handle_request;auth;load_session;db_query;socket_read 1185
main;serve;handle_request;auth;verify_token 143
main;serve;handle_request;auth;verify_token;hmac_sha256 841
main;serve;handle_request;list_orders 185
main;serve;handle_request;list_orders;db_query 242
main;serve;handle_request;list_orders;db_query;decode_row 907
main;serve;handle_request;list_orders;db_query;decode_row;malloc 735
main;serve;handle_request;list_orders;db_query;socket_read 1956
main;serve;handle_request;list_orders;sort_orders;merge_sort;merge_sort;compare_dates 233
main;serve;handle_request;list_orders;sort_orders;merge_sort;merge_sort;merge_sort 504
main;serve;handle_request;log;clock_gettime 33
main;serve;handle_request;log;format_ip 24
main;serve;handle_request;log;format_time 32
main;serve;handle_request;log;lock 28
main;serve;handle_request;log;unlock 25
main;serve;handle_request;log;write 30
main;serve;handle_request;parse_body 113
main;serve;handle_request;parse_body;parse_value 288
main;serve;handle_request;parse_body;parse_value;parse_object 326
main;serve;handle_request;parse_body;parse_value;parse_object;parse_value;parse_object;parse_value;parse_string 750
main;serve;handle_request;parse_body;parse_value;parse_object;parse_value;parse_string 481
main;serve;handle_request;parse_body;parse_value;parse_object;parse_value;parse_string;malloc 650
main;serve;handle_request;render 166
main;serve;handle_request;render;template 653
main;serve;handle_request;render;template;format_price 360
main;serve;handle_request;render;template;format_price;regex_compile 3413
main;serve;handle_request;render;template;format_price;regex_compile;malloc 493
main;serve;handle_request;render;template;format_price;regex_match 413
main;serve;handle_request;render;template;template;escape_html 1059
main;serve;handle_request;send;gzip;crc32 277
main;serve;handle_request;send;gzip;deflate 1412
main;serve;handle_request;send;socket_write 817
