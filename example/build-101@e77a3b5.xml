<?xml version="1.0" encoding="UTF-8"?>
<testsuites>
  <testsuite name="shop.CartTest" timestamp="2027-01-06T06:55:00">
    <testcase classname="shop.CartTest" name="addsAnItem"/>
    <testcase classname="shop.CartTest" name="totalsOneItem">
      <failure message="expected: &lt;420&gt; but was: &lt;350&gt;">AssertionError: expected: &lt;420&gt; but was: &lt;350&gt;
	at shop.CartTest.totalsOneItem(CartTest.java:30)</failure>
    </testcase>
    <testcase classname="shop.CartTest" name="totalsTwoItems">
      <failure message="expected: &lt;1260&gt; but was: &lt;1050&gt;">AssertionError: expected: &lt;1260&gt; but was: &lt;1050&gt;
	at shop.CartTest.totalsTwoItems(CartTest.java:39)</failure>
    </testcase>
    <testcase classname="shop.CartTest" name="totalsWithCoupon">
      <failure message="expected: &lt;660&gt; but was: &lt;550&gt;">AssertionError: expected: &lt;660&gt; but was: &lt;550&gt;
	at shop.CartTest.totalsWithCoupon(CartTest.java:48)</failure>
    </testcase>
    <testcase classname="shop.CartTest" name="totalsInBulk">
      <failure message="expected: &lt;50400&gt; but was: &lt;42000&gt;">AssertionError: expected: &lt;50400&gt; but was: &lt;42000&gt;
	at shop.CartTest.totalsInBulk(CartTest.java:57)</failure>
    </testcase>
    <testcase classname="shop.CartTest" name="removesAnItem"/>
  </testsuite>
  <testsuite name="shop.ReceiptTest" timestamp="2027-01-06T06:55:00">
    <testcase classname="shop.ReceiptTest" name="printsTheReceipt">
      <failure message="the receipt differs">Expected:
Corner Shop
2 x Tea      7.00
1 x Scone    3.50
Tax          2.10
Total       12.60
Thank you!
Actual:
Corner Shop
2 x Tea      7.00
1 x Scone    3.50
Tax          0.00
Total       10.50
Thank you!
	at shop.ReceiptTest.printsTheReceipt(ReceiptTest.java:21)</failure>
    </testcase>
    <testcase classname="shop.ReceiptTest" name="printsInFrench">
      <failure message="no tax rate for 'FR'">AssertionError: no tax rate for 'FR'
	at shop.ReceiptTest.printsInFrench(ReceiptTest.java:30)</failure>
    </testcase>
    <testcase classname="shop.ReceiptTest" name="emailsTheReceipt"><skipped/></testcase>
  </testsuite>
  <testsuite name="shop.OrderStoreTest" timestamp="2027-01-06T06:55:00">
    <testcase classname="shop.OrderStoreTest" name="savesAnOrder">
      <failure message="can't lock /tmp/shop-kqzx3/orders.db after 5054ms">AssertionError: can't lock /tmp/shop-kqzx3/orders.db after 5054ms
	at shop.OrderStoreTest.savesAnOrder(OrderStoreTest.java:21)</failure>
    </testcase>
    <testcase classname="shop.OrderStoreTest" name="reloadsAnOrder">
      <failure message="can't lock /tmp/shop-mwpa3/orders.db after 5171ms">AssertionError: can't lock /tmp/shop-mwpa3/orders.db after 5171ms
	at shop.OrderStoreTest.reloadsAnOrder(OrderStoreTest.java:30)</failure>
    </testcase>
  </testsuite>
  <testsuite name="shop.PaymentTest" timestamp="2027-01-06T06:55:00">
    <testcase classname="shop.PaymentTest" name="chargesACard">
      <failure message="no reply by 2027-01-06T06:55:13Z, after 30s">AssertionError: no reply by 2027-01-06T06:55:13Z, after 30s
	at shop.PaymentTest.chargesACard(PaymentTest.java:21)</failure>
    </testcase>
    <testcase classname="shop.PaymentTest" name="refunds"/>
  </testsuite>
</testsuites>
