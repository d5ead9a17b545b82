<?xml version="1.0" encoding="UTF-8"?>
<testsuites>
  <testsuite name="shop.CartTest" timestamp="2027-01-04T09:12:00">
    <testcase classname="shop.CartTest" name="addsAnItem"/>
    <testcase classname="shop.CartTest" name="totalsOneItem"/>
    <testcase classname="shop.CartTest" name="totalsTwoItems"/>
    <testcase classname="shop.CartTest" name="totalsWithCoupon"/>
    <testcase classname="shop.CartTest" name="totalsInBulk"/>
    <testcase classname="shop.CartTest" name="removesAnItem">
      <failure message="the cart isn't empty">AssertionError: the cart isn't empty
	at shop.CartTest.removesAnItem(CartTest.java:66)</failure>
    </testcase>
  </testsuite>
  <testsuite name="shop.ReceiptTest" timestamp="2027-01-04T09:12:00">
    <testcase classname="shop.ReceiptTest" name="printsTheReceipt"/>
    <testcase classname="shop.ReceiptTest" name="printsInFrench">
      <failure message="no translation for 'Total'">AssertionError: no translation for 'Total'
	at shop.ReceiptTest.printsInFrench(ReceiptTest.java:30)</failure>
    </testcase>
    <testcase classname="shop.ReceiptTest" name="emailsTheReceipt"/>
  </testsuite>
  <testsuite name="shop.OrderStoreTest" timestamp="2027-01-04T09:12:00">
    <testcase classname="shop.OrderStoreTest" name="savesAnOrder"/>
    <testcase classname="shop.OrderStoreTest" name="reloadsAnOrder"/>
    <testcase classname="shop.OrderStoreTest" name="importsOldOrders">
      <failure message="unknown column 'vat'">AssertionError: unknown column 'vat'
	at shop.OrderStoreTest.importsOldOrders(OrderStoreTest.java:39)</failure>
    </testcase>
  </testsuite>
  <testsuite name="shop.PaymentTest" timestamp="2027-01-04T09:12:00">
    <testcase classname="shop.PaymentTest" name="chargesACard"/>
    <testcase classname="shop.PaymentTest" name="refunds"/>
  </testsuite>
</testsuites>
