tag,name,rack,slot,needs,services
DC-48207,switch-1,A,42,,Office network
DC-31560,firewall,A,40,switch-1,Internet; VPN
DC-77314,dns-1,A,36,switch-1,DNS
DC-20945,dns-2,A,34,switch-1,DNS
DC-65118,san-1,A,10,switch-1,
DC-65872,san-2,A,4,switch-1,
DC-19433,ldap,B,30,dns-1,Sign-in
DC-52081,db-main,B,22,san-1; dns-1,
DC-52736,db-copy,B,20,db-main; san-2,Reports
DC-84659,files,B,14,san-2; ldap,Shared drives
DC-36290,queue,B,12,dns-1,
DC-90507,backup,B,4,san-2; dns-2,Backups
DC-41825,app-1,C,28,db-main; queue,Orders; Billing
DC-41394,app-2,C,26,db-main; queue,Orders; Stock
DC-73148,web-1,C,18,app-1; firewall,Online shop
DC-73962,web-2,C,16,app-2; firewall,Online shop
DC-28476,search,C,10,db-copy,Product search
DC-57603,payroll,C,6,db-main; ldap,Payroll
DC-12751,mail,D,32,san-1; ldap; dns-2,Email; Calendar
DC-69029,phones,D,28,ldap; firewall,Phones
DC-34887,wiki,D,22,db-main; ldap,Wiki; Help desk
DC-86214,git,D,16,san-1; ldap,Source code
DC-25398,builds,D,12,git,Builds
DC-98740,monitor,D,8,dns-2,Alerts
